// One line of a complaint's history.
import ./stamp { Stamp }

pub type Happening = filed | withdrawn

pub data Event { stamp: Stamp, happening: Happening }
