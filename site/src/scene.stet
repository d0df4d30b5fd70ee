// The picture: the puppet, her chest, and the world around her.
import ./play
import ./puppet { Puppet }
import ./ribcage { Bellows, Ribs }
import ./wording { capitals }

pub view Scene() {
  live chest = play.game.chest

  <svg
    class="scene"
    viewBox="40 -20 920 800"
    preserveAspectRatio="xMidYMax meet"
    role="img"
    aria-label="An elephant puppet, with {capitals(@chest.word)} along her spine"
  >
    <Puppet pose={:slumped} class="lying">
      <Bellows shape={@chest.shape}/>
      <Ribs
        word={@chest.word}
        shape={@chest.shape}
        ribs={play.ribs}
        fits={play.flaws.map(flaw => flaw is none)}
      />
    </Puppet>
  </svg>
}
