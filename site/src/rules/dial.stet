// The graduated collar on the cross slide. Like every length in the rules, a division is in whole
// microns, so that sums of them are exact.
must not panic

import json { Json }

// What a dial's figures measure. A radius dial shows how far the tool moves, and the bar loses
// twice that, since it's cut on both sides. A diameter dial shows what the bar loses.
pub type Scale = radius | diameter

pub Scale is Json

pub type Division = Int where 1 <= it <= 500
pub type Marks = Int where 10 <= it <= 500

// A count of divisions. The thickest bar has no more than this, even on the finest dial.
pub type Divisions = Int where 0 <= it <= 1_000_000

// `marks` is how many divisions make one turn, and `touch` is what the dial reads when the tool
// just touches the uncut bar.
pub data Dial { scale: Scale, division: Division, marks: Marks, touch: Int }
  where 0 <= touch < marks

// Where the dial stands: the mark under the index line, and how often zero has gone by.
pub data Reading { turns: Int, mark: Int }

// How many divisions the dial has been wound in from the touch, when it has this reading. Claims
// count by this, and not by `Dial.reading`, which is the code that they check.
pub spec fn Reading.wound(self, dial: Dial) -> Int { @turns * dial.marks + @mark - dial.touch }

// How much diameter one division takes off.
pub fn Dial.bite(self) -> Int {
  claim if @scale is :radius { result == 2 * @division } else { result == @division }

  match @scale {
    :radius => 2 * @division
    :diameter => @division
  }
}

// What the dial reads once it has been wound in this far from the touch.
pub fn Dial.reading(self, wound: Divisions) -> Reading {
  claim 0 <= result.mark < @marks and result.turns >= 0
  claim result.wound(self) == wound

  position = @touch + wound
  Reading { turns: position / @marks, mark: position % @marks }
}
