// Saves an interrupted task's registers in a compact frame on its stack, and checks the frame
// before it's restored. README.md describes the processor and the format.

pub module

import ./processor
import ./registers

must not panic

pub type SetSize = processor.SetSize

pub type Width = processor.Width

pub type Model = processor.Model
pub type VectorWidth = processor.VectorWidth
pub type MatrixWidth = processor.MatrixWidth
pub type RegisterSet = processor.RegisterSet
pub type Registers = registers.Registers

// The bits of the status word that a handler can't change.
pub const privileged_mask: u64 = processor.privileged_mask
