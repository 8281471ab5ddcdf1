// The dialog that sets an extra truck beside a different parking spot.
import widgets/dialog
import ./background
import ./comparison { Change, Trial, changes_for, difference, verdict }
import ./desk
import ./dialog_header { DialogHeader }
import ./words
import ./working { Working }

pub view Compare(on.close) {
  var replans = true
  var trials: List<Trial> = []

  task try_changes {
    restart on desk.project, @replans

    @trials = []
    (project, is_replanned) = (desk.project, @replans)
    for change in changes_for(project.farm) {
      trial = await background.run(() => Trial(project, change, is_replanned))
      @trials.push(trial)
    }
  }

  fn adopt(trial: Trial) {
    desk.commit(trial.project)
    on.close()
  }

  <dialog.Dialog class="compare" aria-label="Compare" on.close={on.close()}>
    <DialogHeader title="An extra truck, or another parking spot?" on.close={on.close()}/>
    <label>
      <input type="checkbox" role="switch" checked={edit @replans}/>
      "Replan the visits for each, where that beats mine"
    </label>
    count = changes_for(desk.farm).size
    if @trials.size < count {
      <Working doing="Harvesting the field {count} ways…" max={count} value={@trials.size}/>
    } else {
      <Results trials={@trials} on.adopt={adopt(value)}/>
      if @replans {
        <p class="caution">
          "Replanned visits are good but not always the best, so don't read much into a gap of a few percent."
        </p>
      }
    }
  </dialog.Dialog>
}

fn gate_trials(trials: [Trial]) -> List<Trial> {
  trials.filter(trial => trial.change is :park(_)).sorted_by(trial => trial.rank())
}

view Results(trials: List<Trial>, on.adopt: Trial) {
  var gate = gate_trials(trials)[0].project.farm.gate
  live truck = trials.first_where(trial => trial.change == :extra_truck)
  live longest =
    trials.flat_map(trial => trial.stops.filter_map(spans => spans.last()?.end)).max() else 1

  base = trials[0]
  parked = trials.first_where(trial => trial.change == :park(@gate)) else return

  <p class="verdict" role="status">
    if @truck is some(extra) {
      {verdict(base.cut_at, extra.cut_at, parked.cut_at, @gate)}
    } else {
      "You already have the most trucks that this page plans for."
    }
  </p>
  <div class="cards">
    <Card
      title="No change"
      trial={base}
      base={base}
      longest={@longest}
      action="Use these visits"
      on.adopt={on.adopt(base)}
    >
      <p>{setup_of(base)}</p>
    </Card>
    if @truck is some(extra) {
      <Card
        title="An extra truck"
        trial={extra}
        base={base}
        longest={@longest}
        action="Add the truck"
        on.adopt={on.adopt(extra)}
      >
        <p>{setup_of(extra)}</p>
      </Card>
    }
    <Card
      title="Another parking spot"
      trial={parked}
      base={base}
      longest={@longest}
      action="Park there"
      on.adopt={on.adopt(parked)}
    >
      <select aria-label="Parking spot" value={edit @gate}>
        for trial in gate_trials(trials) key trial.project.farm.gate {
          choice = trial.project.farm.gate
          <option value={choice.name}>
            "{choice.label}, {words.finish(desk.farm, trial.cut_at)}"
          </option>
        }
      </select>
    </Card>
  </div>
}

fn setup_of(trial: Trial) -> Text {
  farm = trial.project.farm
  "{Int(farm.trucks).with_noun("truck", "trucks")} at the {farm.gate.label.lower_ascii()}"
}

view Card(
  title: Str,
  trial: Trial,
  base: Trial,
  longest: Int,
  action: Str,
  children: view(),
  on.adopt,
) {
  is_own = trial.project.plan == desk.project.plan

  <section class="option" aria-label={title}>
    <h3>{title}</h3>
    <div class="setup">children()</div>
    <p class="finish">
      <small>"Field cut"</small>
      <b>{words.finish(desk.farm, trial.cut_at)}</b>
      if trial.change != :nothing {
        <span class="badge" class.success={trial.is_cut_sooner_than(base)}>
          {difference(trial.cut_at, base.cut_at)}
        </span>
      }
    </p>
    <Stops trial={trial} longest={longest}/>
    <dl>
      <dt>"Combines stopped"</dt><dd>{words.duration(trial.stopped_ticks)}</dd>
      <dt>"Cart waits for a truck"</dt><dd>{words.duration(trial.truck_wait_ticks)}</dd>
      <dt>"Last load delivered"</dt><dd>{words.finish(desk.farm, trial.delivered_at)}</dd>
      <dt>"Visits"</dt>
      <dd>
        if is_own {
          "As they are"
        } else if trial.project.plan.visits.is_empty() {
          "None"
        } else {
          "Replanned"
        }
      </dd>
    </dl>
    if trial.change != :nothing or not is_own { <button on.click={on.adopt()}>{action}</button> }
  </section>
}

// A bar for each combine, which is red where it stops. All the cards are to one scale.
view Stops(trial: Trial, longest: Int) {
  <svg
    viewBox="0 0 {longest} {trial.stops.size * 10}"
    preserveAspectRatio="none"
    height={trial.stops.size * 14}
    aria-hidden="true"
  >
    for number, spans in trial.stops key number {
      <rect class="cutting" y={number * 10} width={spans.last()?.end else 0} height="8"/>
      for span in spans key span.start {
        if span.what {
          <rect class="stop" x={span.start} y={number * 10} width={span.ticks()} height="8"/>
        }
      }
    }
  </svg>
}
