// A control for tapping out a pattern.
import icons { Icon }
import ./rules/patterns { Pattern, max_marks }
import ./signs { MarkShape }

pub view PatternKeys(label: Str, pattern: Pattern, on.change: Pattern) {
  fn flip(position: Int) {
    on.change(List.filled_by(pattern.size, at => if at == position {
      pattern[at].flipped()
    } else {
      pattern[at]
    }))
  }

  fn resize(size: Int) {
    on.change(List.filled_by(size, at => pattern.get(at) else :dot))
  }

  <div class="keys" role="group" aria-label="Pattern for {label}">
    for at, mark in pattern key at {
      <button
        class="plain key"
        aria-label="{label}, mark {at + 1}: {mark.name}"
        on.click={flip(at)}
      >
        <svg viewBox="-16 -16 32 32" aria-hidden="true">
          <MarkShape mark={mark} is_flipped={false}/>
        </svg>
      </button>
    }
    <button
      class="ghost icon small shorten"
      aria-label="Shorten {label}"
      disabled={pattern.size == 1}
      on.click={resize(pattern.size - 1)}
    >
      <Icon name={icons.minus}/>
    </button>
    <button
      class="ghost icon small"
      aria-label="Lengthen {label}"
      disabled={pattern.size == max_marks}
      on.click={resize(pattern.size + 1)}
    >
      <Icon name={icons.plus}/>
    </button>
  </div>
}
