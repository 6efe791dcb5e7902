// The state of the interface, and what the engineer can do to it. There are no ports here.
import ./plan { Plan }

pub data App { plan: Plan, rung: Size = 0 }
