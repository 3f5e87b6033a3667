// All that can change about a network once it's loaded.
import bitset { BitSet }
import ./traffic { Traffic }

pub data Conditions { closed: BitSet = BitSet.new(), traffic: Traffic = Traffic() }
