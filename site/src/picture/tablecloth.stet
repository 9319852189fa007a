// The table, and the territories on its cloth.
import ../rules/cloth { Family, height, width }
import ../rules/survey { Survey }
import ./patches { border, outlines, patches }

// Gingham for land that's joined to its seat, and thin stripes for land that's cut off.
pub view Fabrics() {
  <defs>
    for family in Family.all {
      <pattern
        id="gingham-{family.name}"
        class={family.name}
        width="100"
        height="100"
        patternUnits="userSpaceOnUse"
      >
        <rect class="linen" width="100" height="100"/>
        <rect class="dye" width="100" height="100" opacity="0.16"/>
        <path class="dye" d="M25 0h50v100h-50z" opacity="0.24"/>
        <path class="dye" d="M0 25h100v50h-100z" opacity="0.24"/>
      </pattern>
      <pattern
        id="stripes-{family.name}"
        class={family.name}
        width="36"
        height="36"
        patternUnits="userSpaceOnUse"
        patternTransform="rotate({if family == :town { 45 } else { -45 }})"
      >
        <rect class="faded" width="36" height="36"/>
        <rect class="dye" width="7" height="36" opacity="0.5"/>
      </pattern>
    }
  </defs>
}

pub view Tabletop() {
  <rect class="floor-shadow" x="-30" y="-14" width={width + 72} height={height + 62} rx="44"/>
  <rect class="wood" x="-24" y="-24" width={width + 48} height={height + 48} rx="28"/>
}

pub view Territories(survey: Survey) {
  live all = patches(survey.caps)

  <rect class="linen" width={width} height={height}/>
  for family in Family.all {
    own = @all.filter(patch => patch.cap.family == family)
    <path
      class="land joined {family.name}"
      d={outlines(own.filter(patch => survey.supplies(patch.cap)))}
    />
    <path
      class="land cut-off {family.name}"
      d={outlines(own.filter(patch => not survey.supplies(patch.cap)))}
    />
  }
  <path class="seams" d={outlines(@all)}/>
  <path class="border-edging" d={border(@all)}/>
  <path class="border" d={border(@all)}/>
  <path class="border-stitches" d={border(@all)}/>
  <rect class="hem" x="-6" y="-6" width={width + 12} height={height + 12} rx="10"/>
}
