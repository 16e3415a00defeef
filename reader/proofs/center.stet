// Why the stripes at the center only depend on what the layer shows.

part of center

proof fn alike_sample(one: Layer, other: Layer, ray: Ray) {
  require alike(one, other), sample(one, ray) returns _, sample(other, ray) returns _

  claim identical(sample(one, ray), sample(other, ray))

  if ray.line(one.width, one.height) is some(line) { levels.alike_levels(one, other, line) }
}

proof fn alike_samples(one: Layer, other: Layer, rays: [Ray]) {
  require alike(one, other), sample_all(one, rays) returns _, sample_all(other, rays) returns _

  claim identical(sample_all(one, rays), sample_all(other, rays))

  prove every at in 0..rays.size {
    identical(sample_all(one, rays)[at], sample_all(other, rays)[at])
  } by {
    alike_sample(one, other, rays[at])
  }
}

pub proof fn alike_stripes(one: Layer, other: Layer, center: Vector, scale: F64) {
  require alike(one, other)
  require stripes(one, center, scale) returns _, stripes(other, center, scale) returns _

  claim identical(stripes(one, center, scale), stripes(other, center, scale))

  if has_room(one.width, one.height) {
    prove identical(square_of(one), square_of(other))
    if Grain.of(square_of(one)) is some(grain) {
      alike_samples(one, other, Lens.of(one.width, one.height, center, scale).strip(grain.across))
    }
  }
}
