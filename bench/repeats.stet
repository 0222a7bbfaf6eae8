// Tallies ten million fragments of one kind, as a sequencer that has lost its signal reads them.
// They all fall in one bucket, so this is for measuring the peak in memory.
//
//     stet build bench/repeats.stet -o tmp/repeats && /usr/bin/time -v tmp/repeats
import ../fragment_counter { Filter }

fn main() {
  sample = List.filled(83_334 * 150, u8('G'))
  var pond = Filter.new()
  start = Clock.monotonic()
  pond.add_reads(sample.chunks(150).list(), 31)
  Log.line("tally: {(Clock.monotonic() - start).ms()} ms")
  Console.print("{pond.total} fragments, {pond.distinct()} distinct")
}
