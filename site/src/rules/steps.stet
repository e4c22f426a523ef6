// A sudden change of level.

// `month` has the first reading at the new level. If the months before it are missing or
// unsettled, the shift may have come as soon as `earliest`.
pub data Step { earliest: Size, month: Size, millimeters: Int }
