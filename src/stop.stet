// Why a program that was resumed has stopped.
import ./expression { Problem }
import ./machine { Fault }

pub type Stop =
  | done  // The motion has ended where it should.
  | breakpoint
  | bad_condition(Problem)
  | own_trap
  | watchpoint  // This is only given if there's no other reason. The watchpoints have their alarms.
  | interrupted
  | halted
  | faulted(Fault)
