// Laws that take several calls to state. This file has no "pub module" line, so the package's users
// can't import it.
import ./regframe { Registers }

// An unedited frame restores every register exactly, whatever the handler left in the live ones.
pub fn restores_exactly(task: Registers, edit live: Registers, edit stack: [u8], top: Int) -> Bool {
  require live.model == task.model

  claim result

  receipt = regframe.save(task, edit stack, top) catch _ { return true }
  restored = regframe.restore(receipt, stack) catch _ { return false }
  regframe.restore_into(edit live, receipt, stack) catch _ { return false }
  restored == task and live == task
}
