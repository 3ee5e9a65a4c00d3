// One letter: where it's going, which heel delivers it, and the chart that leads there.
import ./chart { Advice, Chart, is_in_village }
import ./geometry { Point }
import ./trail { Print }

pub data Letter { addressee: Text, contents: Text, chart: Frozen<Chart> }

pub fn Letter.address(self) -> Point { @chart.address }

// Whether a heel that came down like this could deliver it.
pub fn Letter.suits(self, print: Print) -> Bool { is_in_village(print.heel, @address()) }

pub fn Letter.advice_at(self, planted: Print) -> Advice { @chart.advice_at(planted.heel) }
