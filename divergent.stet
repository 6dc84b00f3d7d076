// A simulated graphics processor that runs thirty-two lanes under one program counter, and shows
// which branches and pixels of a picture leave lanes idle, and where the effort goes.

pub module

import ./src/builder
import ./src/frame
import ./src/kernel
import ./src/operations
import ./src/picture
import ./src/profile
import ./src/rgb
import ./src/tally
import ./src/warp

pub type Builder = builder.Builder
pub type BuildError = builder.BuildError
pub type Label = builder.Label

pub type Register = operations.Register
pub type Operation = operations.Operation
pub type Input = operations.Input
pub type Unary = operations.Unary
pub type Binary = operations.Binary

pub type Kernel = kernel.Kernel
pub type Instruction = kernel.Instruction
pub type Branch = kernel.Branch

pub type Side = picture.Side
pub type Options = frame.Options
pub type PatchShape = frame.PatchShape

pub type Frame = frame.Frame
pub type Picture = picture.Picture
pub type WhiteCount = frame.WhiteCount
pub type Patch = frame.Patch
pub type Pixel = frame.Pixel
pub type Outcome = warp.Outcome
pub type Color = rgb.Color
pub type Tally = tally.Tally
pub type BranchReport = frame.BranchReport
pub type BranchTally = tally.BranchTally
pub type Profile = profile.Profile
pub type Counts = profile.Counts
pub type SectionReport = profile.SectionReport

// Runs the kernel once for each pixel, and returns the picture with its counts of idle lanes. A
// lane that runs away or has a bad address is stopped, and its pixel's outcome says so.
pub fn render(program: Kernel, width: Side, height: Side, options: Options = Options {}) -> Frame {
  frame.render(program, width, height, options)
}
