// Plays test/run.stet's game after 20 tides have filled the sea's memory, which is the most work
// that a tide can be. It takes minutes. Run it in an empty folder, with PROGRAM and PORT set.
import /test/run

fn main() { run.play(earlier_tides: 20) }
