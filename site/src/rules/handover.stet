// What happens after her helmet comes up through a cellar's floor.
import ./hollow { Cellar }

pub table Beat | starts_at: F64 {
  unaware      | 0.0
  startled     | 0.7
  offering     | 2.4
  reading      | 3.6
}

pub fn beat_at(seconds: F64) -> Beat {
  Beat.all.last_where(beat => beat.starts_at <= seconds) else :unaware
}

pub table cry(cellar: Cellar) -> Str {
  :jam     => "My damsons!"
  :beer    => "We're closed!"
  :railway => "Mind the gap!"
  :crypt   => "Aargh! A light!"
}

pub table reply(cellar: Cellar) -> Str {
  :jam     => "Forty years I've blamed that draft on Harold. Wipe your feet, dear, and take a jar."
  :beer    => "I've seen plenty of people crawl out of this pub. You're the first to crawl in."
  :railway => "A tunnel? Under my own layout? Tell me, would it take double track?"
  :crypt   => "Rising from the floor at dusk is rather my thing. Still, what a lovely map."
}
