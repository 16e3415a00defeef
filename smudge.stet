// Finds and reads a striped parcel label in a poor photo.

pub module

import ./code/number
import ./reader/photo

pub type Digit = number.Digit
pub type Number = number.Number
pub type NumberError = number.NumberError
pub type Serial = number.Serial
pub type Photo = photo.Photo
pub type WrongSize = photo.WrongSize
