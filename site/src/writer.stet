// The form in which a player writes a description.
import icons { Icon }
import widgets/dialog
import widgets/range_slider { Range, Slider }
import ./game
import ./hands { OpenHand }
import ./reasons
import ./revisions
import ./rules/cards { hand_size }
import ./rules/conditions { Condition, Count, max_conditions }
import ./rules/descriptions { Description, Own }
import ./rules/drafts { Draft }
import ./rules/extents { Census }
import ./rules/shapes { possible_hands }
import ./signs { share_of_hands }

// The draft as it was opened. It isn't kept in the editor, which goes when another tab changes sea.
var opened: Draft? = none

// A condition, in the form that its controls can edit.
data Row { count: Count, range: Range = Range { low: 0, high: hand_size } }

pub fn start_new() {
  blank = Condition { count: :spades, least: 0, most: hand_size }
  @opened = Draft { sea: game.sea, name: "", conditions: [blank] }
}

pub view EditButton(own: Own) {
  at = game.book.position_of(:own(own)) else return

  <button
    class="ghost icon small"
    id="edit-line-{at}"
    aria-label="Edit {own.name}"
    on.click={@opened = Draft {
      sea: game.sea,
      original: own,
      name: own.name,
      conditions: own.conditions,
    }}
  >
    <Icon name={icons.pencil}/>
  </button>
}

// Puts the focus on the pencil of one of the player's own lines.
pub fn focus_line(description: Description) {
  if game.book.position_of(description) is some(at) { Window.focus("edit-line-{at}") }
}

pub view Writer() {
  start = @opened else return

  // A stray click outside this kind of dialog doesn't throw the draft away.
  <dialog.AlertDialog aria-labelledby="writer-title" on.close={@opened = none}>
    <Form start={start}/>
  </dialog.AlertDialog>
}

view Form(start: Draft) {
  var name = start.name
  var rows = start.conditions.map(it => Row {
    count: it.count,
    range: Range { low: it.least, high: it.most },
  })

  var was_refused = false

  live draft = Draft {
    ..start,
    name: @name,
    conditions: @rows.map(row => Condition {
      count: row.count,
      least: row.range.low,
      most: row.range.high,
    }),
  }

  live refusal = @draft.refusal_in(game.books[Int(start.sea)])

  fn save() {
    if not revisions.save_draft(@draft) {
      @was_refused = true
      return Window.scroll_into_view("writer-footer")
    }

    // The button that opened the form may be gone, or disabled, so the focus goes to the line.
    focus_line(@draft.description())
    @opened = none
  }

  <form class="writer" on.submit={save()}>
    <h2 id="writer-title">"Your own line for {start.sea.title}"</h2>
    if game.sea != start.sea {
      <p class="note" role="status">
        "Another tab has moved to {game.sea.title}. This line will still be saved in {start.sea.title}."
      </p>
    }
    <label>"Name" <input autofocus autocomplete="off" value={edit @name}/></label>
    <ConditionRows rows={edit @rows}/>
    <Preview description={@draft.description()}/>
    <footer id="writer-footer">
      if @was_refused and @refusal is some(refusal) {
        <p class="alert danger" role="alert">{reasons.for_refusal(refusal)}</p>
      }
      <button type="button" on.click={@opened = none}>"Cancel"</button>
      <button class="primary">"Save"</button>
    </footer>
  </form>
}

view ConditionRows(edit rows: List<Row>) {
  live unused = Count.all.filter(count => not @rows.any(row => row.count == count))

  fn add() {
    @rows.push(Row { count: @unused[0] })
    Window.focus("count-{@rows.size}")
  }

  <div class="conditions" role="group" aria-label="Conditions" tabindex="-1">
    <p class="note">"A hand fits if it meets every condition. A range of 0 to 7 is dropped."</p>
    for at, row in @rows key at {
      <div class="condition">
        <select id="count-{at + 1}" aria-label="Count {at + 1}" value={edit @rows[at].count}>
          for count in Count.all {
            <option value={count.name} disabled={count != row.count and not @unused.has(count)}>
              {count.plural}
            </option>
          }
        </select>
        <Slider
          aria-label="How many {row.count.plural}"
          low_label="Least {row.count.plural}"
          high_label="Most {row.count.plural}"
          max={hand_size}
          value={edit @rows[at].range}
        />
        <span class="range">"{row.range.low} to {row.range.high}"</span>
        <button
          type="button"
          class="ghost icon small"
          aria-label="Remove the condition on {row.count.plural}"
          disabled={@rows.size == 1}
          on.click={_ = @rows.remove(at)}
        >
          <Icon name={icons.x}/>
        </button>
      </div>
    }
    if @rows.size < max_conditions {
      <button type="button" class="small" on.click={add()}>
        <Icon name={icons.plus}/>"Add a condition"
      </button>
    }
  </div>
}

view Preview(description: Description) {
  live census = Census.of(description)

  <div class="preview">
    <div role="status">
      <p class="words">{description.meaning()}</p>
      <p class="note census">
        "{share_of_hands(@census.hands)} ({@census.hands.with_commas()} of {possible_hands.with_commas()})"
      </p>
    </div>
    <div class="example">
      if @census.example is some(hand) {
        <OpenHand label="A hand that fits" hand={hand}/>
      } else {
        <p class="note">"There’s no such hand."</p>
      }
    </div>
  </div>
}
