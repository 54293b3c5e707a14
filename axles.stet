// Sorts the vehicles that pass under a toll gantry into classes, by their axles.

pub module

must be proved

part counting
