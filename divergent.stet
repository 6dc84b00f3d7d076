// A simulated graphics processor that runs thirty-two lanes under one program counter, and shows
// which branches and pixels of a picture leave lanes idle.

pub module

import ./src/builder
import ./src/kernel
import ./src/operations

pub type Builder = builder.Builder
pub type BuildError = builder.BuildError
pub type Label = builder.Label

pub type Register = operations.Register
pub type Operation = operations.Operation
pub type Input = operations.Input
pub type Unary = operations.Unary
pub type Binary = operations.Binary

pub type Kernel = kernel.Kernel
pub type Instruction = kernel.Instruction
pub type Branch = kernel.Branch
