// Writing the codebook.
import icons { Icon }
import extra/sortable { Sortable }
import ./copier { Copier }
import ./game
import ./pattern_keys { PatternKeys }
import ./reasons
import ./replacer { NothingReplaced, ReplaceMenu }
import ./revisions
import ./rules/codebook { Line }
import ./rules/descriptions { Description }
import ./signs { Meaning, share_of_hands }
import ./writer { EditButton }

pub view Editor() {
  live lines = game.book.lines
  live usage = game.book.usage()
  live fallback = @lines[@lines.size - 1]

  <section class="panel editor">
    <header><h2>"Your code for {game.sea.title}"</h2><Toolbar/></header>
    <NothingReplaced/>
    <p class="note">
      "Tap a mark to change it. Drag lines to reorder them, since a hand takes the first that fits. Static never changes a pattern’s length."
    </p>
    <div class="lines" tabindex="-1">
      <Sortable
        items={@lines[..@lines.size - 1]}
        id={line => line.description}
        name={line => line.description.title()}
        label="Codebook"
        on.move={revisions.revise(book => book.move_above(value.id, value.before else :anything))}
      >
        view row(line) {
          <LineRow line={line} hands={@usage.get(line.description) else 0}/>
        }
      </Sortable>
      <div class="fallback"><LineRow line={@fallback} hands={@usage.get(:anything) else 0}/></div>
    </div>
    <Unused/>
  </section>
}

view Toolbar() {
  <div class="toolbar">
    <button
      class="ghost icon"
      aria-label="Undo"
      disabled={not revisions.can_undo}
      on.click={revisions.undo()}
    >
      <Icon name={icons.undo_2}/>
    </button>
    <button
      class="ghost icon"
      aria-label="Redo"
      disabled={not revisions.can_redo}
      on.click={revisions.redo()}
    >
      <Icon name={icons.redo_2}/>
    </button>
    <ReplaceMenu/>
  </div>
}

// `hands` is how many of all possible hands have this line as their first fit.
view LineRow(line: Line, hands: Int) {
  live description = line.description
  live sharers = game.book.meanings_of(line.pattern).filter(other => other != @description)

  <div class="line">
    <div class="described">
      <Meaning description={@description} is_explained={true}/>
      if @description is :own(own) { <EditButton own={own}/> }
    </div>
    <span class="usage note">{share_of_hands(hands)}</span>
    <PatternKeys
      label={@description.title()}
      pattern={line.pattern}
      on.change={revisions.revise(book => book.assign(line.description, value))}
    />
    if @description != :anything {
      <button
        class="ghost icon small"
        aria-label="Remove {@description.title()}"
        on.click={revisions.revise(book => book.remove(line.description))}
      >
        <Icon name={icons.x}/>
      </button>
      if hands == 0 {
        <p class="caution">"Never the first fit: the lines above take all its hands."</p>
      }
    }
    if not @sharers.is_empty() {
      <p class="caution">"Same pattern as: {@sharers.map(other => other.title()).join(", ")}"</p>
    }
    if @description is :own(own) and own.only_suit() is not none { <Copier original={own}/> }
  </div>
}

view Unused() {
  live unused = descriptions.presets.filter(description => not game.book.has(description))

  <header>
    <h3>"Add a line at the top"</h3>
    <button disabled={game.book.is_full()} on.click={writer.start_new()}>
      <Icon name={icons.pencil}/>"Write your own"
    </button>
  </header>
  if game.book.is_full() {
    <p class="caution" role="status">{reasons.for_refusal(:code_full)}</p>
  }
  <div class="unused" tabindex="-1">
    for description in @unused key description {
      twin = game.book.twin_of(description)
      <button
        class="plain"
        aria-label="Add {description.title()}"
        aria-describedby={if twin is none { none } else { "twin-of-{description.name}" }}
        disabled={game.book.is_full() or twin is not none}
        on.click={revisions.revise(book => book.add(description))}
      >
        <Meaning description={description} is_explained={true}/>
        if twin is some(mine) {
          <span class="caution" id="twin-of-{description.name}">
            {reasons.for_refusal(:same_hands(mine))}
          </span>
        }
      </button>
    }
  </div>
}
