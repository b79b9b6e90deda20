// How the insects behave, for a keeper who is new.
import widgets/shortcuts
import ../keys
import ../rules/names { longest_name }

pub view Guide() {
  <section class="panel guide" aria-label="The keeper's guide">
    <h2>"The keeper's guide"</h2>
    <div>
      <article>
        <h3>"Clocks"</h3>
        <p>
          "Each insect inherits an inner day a little longer or shorter than ours, and sings once "
          "in it. In the dark it keeps that time to the minute, so its song slants across the chart."
        </p>
      </article>
      <article>
        <h3>"Light"</h3>
        <p>
          "Light early in an insect's night delays its clock, and light late in its night advances "
          "it, by up to half an hour for each hour. Daylight does the same as a lamp, and doesn't "
          "count toward the lamps' six hours. A katydid won't sing while it's lit."
        </p>
      </article>
      <article>
        <h3>"Holding a shift"</h3>
        <p>
          "A long clock slips later until its lamp falls at the end of its night, and a short one "
          "creeps earlier until its lamp falls at the start. With enough light it stays there. "
          "Move the lamp an hour or two at a time, and the song follows."
        </p>
      </article>
      <article>
        <h3>"Breeding"</h3>
        <p>
          "The young are near the average of their parents, so pair a long clock with a short one, "
          "and keep the longest songs. Mates can be caged or shelved. A nymph grows up by the "
          "window, and starts in a cage or a jar with its dusk at 18:00."
        </p>
      </article>
      <article>
        <h3>"The shelf"</h3>
        <p>
          "Six dark jars keep breeders and understudies. Nobody sings there, but clocks run on, so "
          "a singer that light had held will drift. Each jar says when its song would next begin "
          "in a dark cage."
        </p>
      </article>
      <article>
        <h3>"Moving"</h3>
        <p>
          "Before a move, each cage says how much of tomorrow would then be sung. A singer that's "
          "replaced goes to a jar, and can be swapped back. Shades and lamps stay with their "
          "cages, and nobody goes free until you say so."
        </p>
      </article>
      <article>
        <h3>"Names"</h3>
        <p>
          "Press the pencil in a singer's panel, at a jar or under a nymph to give it a name of your "
          "own, of up to {longest_name} characters. The name goes wherever the insect does, and no "
          "two can share one."
        </p>
      </article>
    </div>
    <shortcuts.Sheet class="keys wide-only" commands={keys.commands}/>
  </section>
}
