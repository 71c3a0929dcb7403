// What the person has picked. An edit or an undo can take that away, so each is checked as it's
// read.
import ./studio

pub type Part = gap(Size) | talk(Size)

var picked_part = Part.gap(0)

pub live part: Part = match @picked_part {
  :talk(index) if index < studio.timeline.breaks.size => :talk(index)
  :talk(index) | :gap(index) => :gap(min(index, studio.timeline.breaks.size))
}

pub fn pick_part(part: Part) { @picked_part = part }
