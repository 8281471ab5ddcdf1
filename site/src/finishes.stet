// The yield check's finishes, drawn on one time scale with a row for each yield.
import ./axis { Scale }
import ./desk
import ./words
import ./yield_table { Row, Way }

pub view Finishes(rows: List<Row>) {
  finishes = rows.flat_map(row => Way.all.map(way => row.finish_of(way)))
  scale = Scale(desk.farm, finishes.filter_map(finish => finish))
  has_uncut = finishes.has(none)

  <figure class="finishes" class.has-uncut={has_uncut}>
    <figcaption>
      <b>"When the field is cut"</b>
      for way in Way.all { <span><i data-way={way.name}></i>{way.label}</span> }
    </figcaption>
    for row in rows key row.yield {
      <div class="line" class.set={row.yield == desk.farm.yield}>
        <span class="yield">"{row.yield}"</span>
        <div class="plot">
          for tick in scale.marks {
            <span class="rule" style.left="{scale.percent(tick)}%"></span>
          }
          for way in Way.all {
            finish = row.finish_of(way)
            tip = "{row.yield} bu/ac, {way.label.lower_ascii()}: {words.finish(desk.farm, finish)}"
            <i
              data-way={way.name}
              class.uncut={finish is none}
              role="img"
              style.left="{finish.map(tick => scale.percent(tick)) else 100.0}%"
              aria-label={tip}
              data-tip={tip}
            ></i>
          }
        </div>
      </div>
    }
    <div class="line">
      <div class="plot times">
        for tick in scale.marks {
          <span style.left="{scale.percent(tick)}%">{words.short_time(desk.farm, tick)}</span>
        }
        if has_uncut { <span class="uncut">"Not in 24 h"</span> }
      </div>
    </div>
  </figure>
}
