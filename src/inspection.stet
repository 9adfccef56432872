// Traces a plan, measures its cells, and finds those that offend.
import ./flaws { Offender }
import ./plan { Plan }
import ./survey { Measured }
import ./tracing { Tracing }

// A plan, and all that comes of it.
pub data Inspection {
  plan: Plan,
  traced: Tracing,
  cells: List<Measured>,
  offenders: List<Offender>,
}

pub spec fn offenders_in(plan: Plan) -> [Offender] {
  traced = tracing.trace(plan)
  flaws.find(plan, traced, survey.measure(plan, traced))
}

// Each part comes of this very plan.
pub spec fn Inspection.is_true(self) -> Bool {
  @traced == tracing.trace(@plan)
    and @traced.is_of(@plan)
    and @cells == survey.measure(@plan, @traced)
    and @offenders == flaws.find(@plan, @traced, @cells)
}

pub fn inspect(plan: Plan) -> Inspection {
  claim result.plan == plan and result.is_true()

  traced = tracing.trace(plan)
  cells = survey.measure(plan, traced)
  offenders = flaws.find(plan, traced, cells)
  Inspection { plan, traced, cells, offenders }
}
