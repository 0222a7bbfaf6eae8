# fragment_counter
A counting quotient filter that tallies recurring DNA fragments without storing them.
