// Grows a planting plan branch by branch, and says how much sun reaches chosen spots.

pub module
