// The page's state: the plan, and what follows from it.
import ./carrow
import ./plan { opening }
import ./series { Series }

pub var current = opening

pub live park = carrow.survey()
pub live series = Series(@park, @current.design, @current.anchor, @current.terms)
