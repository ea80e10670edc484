// The page's state: the plan, and what follows from it.
import ./budget { Terms }
import ./carrow
import ./plan { opening }
import ./series { Series }
import ./sheet_design { Scale, SheetDesign }

var current = opening

pub live park = carrow.survey()
pub live design = @current.design
pub live terms = @current.terms
pub live series = Series(@park, @design, @current.anchor, @terms)

pub fn set_design(design: SheetDesign) { @current.design = design }

pub fn set_scale(scale: Scale) { @current.design.scale = scale }

pub fn set_terms(terms: Terms) { @current.terms = terms }
