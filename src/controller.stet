// A controller's settings, as a scenario gives them. pacer.stet puts them to work.
import json { Json }
import ./units { Gain }
import ./world { Name }

pub data Controller { name: Name, rule: Rule, every_minutes: Interval = 10, plan: Plan = :traffic }

pub type Interval = Int where it >= 1, "must be at least 1", it <= Size.largest(), "is too large"

// How the money that's left should be shared over the rest of the day.
pub type Plan = even | traffic

pub type Rule = fixed | step(Step) | proportional(Proportional)

pub data Step { size: Gain }
pub data Proportional { gain: Gain, damping: Gain = 0 }

pub Rule is Json { tag = :member("type") }
pub Controller is Json
