// Works out how a whole batch writes its dates or numbers, by eliminating the conventions that
// can't explain it.

pub module

import ./convention
import ./date_conventions

pub type ShortYear = date_conventions.ShortYear

pub type Flaw = convention.Flaw

pub type DateConvention = date_conventions.DateConvention
pub type DateField = date_conventions.DateField
pub type Separator = date_conventions.Separator
pub type DateValue = date_conventions.DateValue
pub type Year = date_conventions.Year
