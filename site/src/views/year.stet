// The chapter in which the maintainer describes her year.
import ./chapter { Chapter }
import ./timeline { Timeline }

pub view Year() {
  <Chapter number={2} title="The year" hint="Every option faces these same events.">
    <Timeline/>
  </Chapter>
}
