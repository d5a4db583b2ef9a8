// The wagon and the line that the person has chosen.
import ./fleet { Model }
import ./lines { Line }
import ./rules/offer { Offer }

pub var line = Line.valley
pub var wagon = Model.long.wagon()

pub live route = @line.route()
pub live quote = Offer(@wagon, @route)

pub fn choose_line(chosen: Line) { @line = chosen }
