// The swatches that are woven with each candidate mistake, for her to hold against her cloth.
import icons { Icon }
import messages
import ../pictures/framing { Zoom, patch_for }
import ../pictures/swatch { FlawedSwatch, Marks, Swatch }
import ../rules/lookalikes { group_by_cloth }
import ../rules/loom { Loom }
import ../rules/mistake { Mistake }
import ../rules/symptom { Direction, Symptom, fitting, nearest_first }
import ../search/sifting { sift }
import ../words/causes { cause }
import ./pointer { Pointer }
import ./practice
import ./question { Question }
import ./search

table Say           | text: Literal? {
  which_swatch      | `Which swatch matches your cloth?`
  point_first       | `Tap the cloth above where the flaw is. The nearest mistakes come first.`
  intended          | `As it should be`
  practice          | `The practice cloth`
  zoom              | `Size of the swatches`
  close             | `Close up`
  wide              | `Wide`
  light             | `Light up each flaw`
  was_fine          | `My cloth was fine until now`
  hidden            | `The switch “My cloth was fine until now” hides some swatches that fit your answers. If no swatch here matches, turn it off.`
  alike(count: Int) | `{count} causes, one cloth`
  rejected          | `Not found on the loom`
  more              | `Show more swatches`
  no_more           | `That is every flaw that fits your answers. If none matches, change an answer. There may also be more than one mistake.`
}

Say is translated

var zoom = Zoom.close
var is_lit = false

pub view Comparison(symptom: Symptom) {
  live candidates = fitting(search.catalog, symptom)
  live sifted = sift(search.catalog, @candidates, search.was_fine)
  live in_order = nearest_first(@sifted.shown, search.pattern, search.spot, symptom.direction)

  // One group more than is shown tells whether there are any more.
  live groups = group_by_cloth(search.catalog, @in_order, search.swatches_shown + 1)
  live hides_some = @sifted.hides_a_swatch(search.catalog)

  <Question title={say(:which_swatch)} hint={say(:point_first)}/>
  <div class="comparison">
    <aside>
      <div class="loupe">
        <Reference direction={symptom.direction}/>
        <Pointer direction={symptom.direction}/>
      </div>
      <Viewing/>
    </aside>
    <div class="stack">
      <div class="choices swatches" class.lit={@is_lit} class.far={@zoom == :wide}>
        for group in @groups.first_items(search.swatches_shown) key group[0] {
          <Candidate
            group={group}
            direction={symptom.direction}
            on.choose={search.choose_swatch(symptom, group[0], @zoom)}
          />
        }
      </div>
      if @groups.size > search.swatches_shown {
        <button on.click={search.show_more()}>
          <Icon name={icons.chevrons_down}/>{say(:more)}
        </button>
      } else {
        <p class="muted">
          {say(if @hides_some { :hidden } else { :no_more })}
        </p>
      }
    </div>
  </div>
}

// The same patch as the swatches show, from the practice cloth or else with no mistake in it.
view Reference(direction: Direction) {
  <figure class="reference">
    <Swatch
      pattern={search.pattern}
      loom={practice.loom else Loom.intended(search.pattern)}
      patch={@zoom.around(search.spot, search.pattern)}
      marks={Marks { direction, lines: [search.spot.line(direction)] }}
    />
    <figcaption>
      {say(if practice.hidden is none { :intended } else { :practice })}
    </figcaption>
  </figure>
}

view Viewing() {
  <div class="viewing">
    <div class="segmented" role="group" aria-label={say(:zoom)}>
      <button aria-pressed={@zoom == :close} on.click={@zoom = :close}>{say(:close)}</button>
      <button aria-pressed={@zoom == :wide} on.click={@zoom = :wide}>{say(:wide)}</button>
    </div>
    <label><input type="checkbox" role="switch" checked={edit @is_lit}/>{say(:light)}</label>
    if practice.hidden is none {
      <label>
        <input
          type="checkbox"
          role="switch"
          checked={search.was_fine}
          on.change={search.set_was_fine(checked)}
        />
        {say(:was_fine)}
      </label>
    }
  </div>
}

// One swatch, with all the mistakes that weave it.
view Candidate(group: List<Mistake>, direction: Direction, on.choose) {
  live patch = patch_for(group[0], search.pattern, search.spot, @zoom)

  is_rejected = group.any(mistake => search.rejected.has(mistake))

  <button class="choice plain" class.rejected={is_rejected} on.click={on.choose()}>
    <FlawedSwatch pattern={search.pattern} mistake={group[0]} direction={direction} patch={@patch}/>
    <span>
      if is_rejected { <span class="badge">{say(:rejected)}</span> }
      if group.size > 1 { <span class="badge">{say(:alike(group.size))}</span> }
      for mistake in group key mistake {
        <span class="cause">{cause(search.pattern, mistake)}</span>
      }
    </span>
  </button>
}
