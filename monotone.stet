// Finds the places in a graded table where a better input gets a worse outcome, and computes the
// cheapest repair.

pub module

import ./axis
import ./input_error

pub type Axis = axis.Axis
pub type InputError = input_error.InputError
