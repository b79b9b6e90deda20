// How an insect is shown, wherever it's kept.
import ../rules/hours { length_text }
import ../rules/insect { Genes, Kind }

pub view Traits(genes: Genes) {
  <span class="traits">
    <span>"day " <span>{length_text(genes.period)}</span></span>
    " "
    <span>"song " <span>{length_text(genes.song)}</span></span>
  </span>
}

// A drawing that's centered on the origin, and takes its color from `--cage`.
pub view InsectFigure(kind: Kind, is_singing: Bool = false) {
  <g class="insect" class.singing={is_singing}>
    match kind {
      :cicada => <Cicada/>
      :katydid => <Katydid/>
    }
  </g>
}

view Cicada() {
  <g transform="rotate(52)">
    <path
      class="legs"
      d="M -8 -17 l -9 -5 l -1 -9 M 8 -17 l 9 -5 l 1 -9 M -10 -9 l -11 -2 l -4 7 M 10 -9 l 11 -2 l 4 7"
    />
    <path class="shadowed" d="M -10 -4 C -11 10 -6 22 0 27 C 6 22 11 10 10 -4 Z"/>
    <path class="marks" d="M -9 6 q 9 4 18 0 M -8 12 q 8 4 16 0 M -5 18 q 5 3 10 0"/>
    <CicadaWing/>
    <g transform="scale(-1 1)"><CicadaWing/></g>
    <path class="shell" d="M -11 -19 C -14 -8 -9 1 0 3 C 9 1 14 -8 11 -19 Z"/>
    <path class="marks" d="M -11 -13 q 11 4 22 0 M -6 -8 l 3 6 l 3 -5 l 3 5 l 3 -6"/>
    <path class="shadowed" d="M -11 -19 Q -10 -27 0 -28 Q 10 -27 11 -19 Z"/>
    <circle class="eye" cx="-10" cy="-23" r="3.2"/>
    <circle class="eye" cx="10" cy="-23" r="3.2"/>
  </g>
}

view CicadaWing() {
  <g class="wing">
    <path class="glass" d="M 9 -11 C 21 0 22 26 13 41 C 4 36 -1 14 2 -1 Z"/>
    <path
      class="veins"
      d="M 8 -6 Q 15 14 13 39 M 6 -2 Q 6 18 9 36 M 3 16 l 4 3 l 6 -3 l 6 3 M 6 28 l 7 0 l 5 -2"
    />
  </g>
}

view Katydid() {
  <g transform="rotate(-12)">
    <path class="feelers" d="M 27 -8 C 38 -34 16 -50 -16 -46 M 28 -7 C 48 -26 42 -48 20 -56"/>
    <path class="legs" d="M 20 4 l 8 5 l 1 11 l 4 0 M 12 6 l 1 7 l -4 8 l -4 0"/>
    <path class="shadowed" d="M 16 6 C 2 14 -16 13 -27 6 L 10 -4 Z"/>
    <g class="leaf">
      <path class="shell" d="M 14 -7 C 0 -21 -26 -15 -42 2 C -24 11 0 10 14 3 Z"/>
      <path
        class="marks"
        d="M 12 -2 Q -14 -5 -39 2 M 2 -3 l -9 -9 M -9 -3 l -9 -7 M -20 -2 l -7 -4 M 0 -3 l -8 9 M -12 -3 l -8 8"
      />
    </g>
    <path class="shadowed" d="M 11 -9 l 11 -1 l 1 14 l -11 3 Z"/>
    <path class="shell" d="M 21 -10 C 30 -11 33 -2 30 7 C 26 9 22 6 21 3 Z"/>
    <circle class="eye" cx="27" cy="-4" r="2.2"/>
    <path class="thigh" d="M 8 7 C 0 7 -10 -8 -17 -23 C -8 -14 6 -2 8 7 Z"/>
    <path class="legs" d="M -17 -23 L -28 21 l -6 1"/>
  </g>
}
