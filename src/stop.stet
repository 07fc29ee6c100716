// Why a program that was resumed has stopped.
import ./machine { Fault }
import ./trigger { Alarm }

pub type Stop =
  | done  // The motion has ended where it should.
  | breakpoint(Alarm)
  | own_trap
  | watchpoint  // This is only given if there's no other reason. The watchpoints have their alarms.
  | interrupted
  | halted
  | faulted(Fault)
