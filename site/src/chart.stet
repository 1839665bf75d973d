// A map of all thirty patterns, which shows what they mean and where static carries them.
import ./game
import ./rules/patterns { Pattern, max_marks }
import ./rules/seas
import ./signs { Emblem, Marks }

pub view Chart() {
  var sent: Pattern = game.book.lines[0].pattern

  <section class="panel chart">
    <h2>"Where a pattern drifts"</h2>
    <p class="note">"Choose one to see how often it arrives as each of the others."</p>
    for size in 1..=max_marks {
      <div class="waters" role="group" aria-label={size.with_noun("mark", "marks")}>
        for pattern in patterns.all.filter(it => it.size == size) key pattern {
          <Spot pattern={pattern} sent={@sent} on.choose={@sent = pattern}/>
        }
      </div>
    }
  </section>
}

view Spot(pattern: Pattern, sent: Pattern, on.choose) {
  live likelihood = game.sea.likelihood(sent, pattern)
  live percent = (100 * @likelihood + seas.certain / 2) / seas.certain

  <button
    class="plain"
    aria-pressed={pattern == sent}
    style.background-color="rgb(48 112 160 / {(F64(@percent) / 100.0).sqrt()})"
    on.click={on.choose()}
  >
    <Marks pattern={pattern}/>
    <span class="holders">
      for description in game.book.meanings_of(pattern) key description {
        <Emblem description={description}/>
        <span class="sr-only">{description.title()}</span>
      }
      if @likelihood > 0 {
        <span class="chance">
          if @percent == 0 { "<1%" } else { "{@percent}%" }
        </span>
      }
    </span>
  </button>
}
