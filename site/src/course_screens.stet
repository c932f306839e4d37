// The screens where an organizer enters a round's course and date, or corrects them.
import drafts
import editing { Draft }
import locale
import router
import time
import extra/sortable { Sortable }
import ../../share/course { HoleNumber, max_holes, read_order, usual_par, write_order }
import ../../src/rounds { Details }
import ./layout { Field, Shell }

view NewRoundScreen() at "/new" in Shell { <NewRoundForm earlier={none}/> }

view PlayAgainScreen(id: Text) at "/rounds/{id}/again" in Shell {
  live round = await Server.rounds.overview(id)

  <NewRoundForm earlier={@round.details}/>
}

// It starts with an earlier round's course, if there is one.
view NewRoundForm(earlier: Details?) {
  var day = coming_saturday()
  var draft = Draft<Details>.blank().preset((edit new) => {
    new.pars.set(List.filled(max_holes, usual_par))
    if earlier is some(details) { new.set(details) }
    new.day.set(@day)
  })

  <title>"New round"</title>
  <header>
    <hgroup>
      <h1>"New round"</h1><p>"Start with the course. You'll add the golfers next."</p>
    </hgroup>
  </header>
  <form
    class="card"
    edits={edit @draft}
    key={1}
    on.submit={
      id = await Server.rounds.create(form)
      router.push("/rounds/{id}")
    }
  >
    <CourseFields draft={edit @draft}/>
    <drafts.Autosave name="course"/>
    <footer><button class="primary">"Create round"</button></footer>
  </form>
}

// That's today, if today is a Saturday.
fn coming_saturday() -> time.Date {
  now = Clock.now()
  today = locale.local_date(now) else time.date(now)
  today.plus_days((6 - today.weekday()).floor_mod(7)) else today
}

view CourseScreen(id: Text) at "/rounds/{id}/course" in Shell {
  live round = await Server.rounds.overview(id)
  var draft = Draft.of(@round.details)

  <title>"Edit the course"</title>
  <header><h1>"Edit the course"</h1></header>
  if not @round.is_organizer or @round.stage != :setup {
    <p>"Only the organizer can change the course, and only while the round is being set up."</p>
    return
  }
  <form
    class="card"
    edits={edit @draft}
    key={id}
    on.submit={
      await Server.rounds.update(id, form)
      router.push("/rounds/{id}")
    }
  >
    <CourseFields draft={edit @draft}/>
    <drafts.Autosave name="course"/>
    <footer>
      <button
        type="button"
        on.click={
          form.reset()
          router.push("/rounds/{id}")
        }
      >
        "Cancel"
      </button>
      <button class="primary">"Save"</button>
    </footer>
  </form>
}

view CourseFields(edit draft: Draft<Details>) {
  // The holes are drawn once what's typed makes a whole course. Saving says what's wrong with it.
  live order: List<HoleNumber> = read_order(@draft.order.text()) catch _ { [] }

  fn move_hole(move: sortable.Move<HoleNumber>) {
    var moved = copy @order
    move.apply(edit moved, number => number)
    @draft.order.set(write_order(moved))
  }

  <div class="columns">
    <Field label="Course" value={edit @draft.course_name} required/>
    <Field label="Date" type="date" value={edit @draft.day} required/>
  </div>
  <div>
    <Field
      label="Holes, hardest first"
      value={edit @draft.order}
      required
      autocomplete="off"
      aria-describedby="order-hint"
    />
    <small id="order-hint" class="muted">
      "Type the number of each hole that you'll play, as in “7 2 5 9 1 4 8 3 6”. On a printed card, the hardest has handicap or stroke index 1."
    </small>
  </div>
  if not @order.is_empty() {
    <h2>"Hardest to easiest " <small class="muted">"Drag a hole to move it."</small></h2>
    <Sortable
      class="difficulty"
      label="Holes by difficulty"
      flow={:across}
      items={@order}
      id={number => number}
      name={number => "Hole {number}"}
      on.move={move_hole(value)}
    >
      view row(number) { <b>{number}</b> }
    </Sortable>
    <h2>"Pars " <small class="muted">"These don't affect who wins."</small></h2>
    <div class="pars">
      for number in @order.sorted() key number {
        <label>
          "Hole {number}"
          <select aria-label="Par for hole {number}" value={edit @draft.pars[number - 1]}>
            for par in 3..=6 { <option value={par}>{par}</option> }
          </select>
        </label>
      }
    </div>
  }
}
