// A closer look at the nearest line.
import icons { Icon }
import ../rules/circuit { Desk, arrival, counter_time, lap, nearest }
import ../rules/clock { hour, length, minute, time_of_day }
import ../rules/crowd { usual_time }
import ../rules/forecast { Ahead, Forecast, Odds, forecast, those_ahead }
import ../rules/visit { Visit }
import ../scene/props { Belongings, Sneaker }
import ../wording { advice_heading, stamp_advice, timing_advice }

type Tone = good | wary | bad | plain

table tone_of(odds: Odds) -> Tone {
  :sure                  => :good
  :likely                => :wary
  :doubtful or :hopeless => :bad
}

pub view Advice(visit: Visit, has_chalk: Bool) {
  live desk = nearest(visit.now)

  <section class="advice desk-{@desk.name}">
    <h2>"{advice_heading(visit)} "<b>{@desk.title}</b></h2>
    if visit.has_stamp(@desk) {
      <Remark tone={:good} words="You have this stamp. Enjoy the stroll."/>
      return
    }
    if visit.move() == :barefoot {
      <Remark tone={:plain} words="You have no shoe to leave here."/>
      return
    }
    if has_chalk {
      outlook = forecast(visit, @desk)
      <Timeline visit={visit} desk={@desk} outlook={outlook}/>
      <Remark tone={tone_of(outlook.odds)} words={timing_advice(outlook)}/>
    } else {
      (ahead, pace) = (those_ahead(visit, @desk), visit.office.clerk(@desk).pace)
      <CloseUp ahead={ahead}/>
      <Remark
        tone={:plain}
        words="It’s {length(pace.per_folder)} a folder, and {length(visit.office.patience)} a turn."
      />
      if ahead.any(one => one.load == :pillow) {
        <Remark tone={:plain} words="A pillow takes {length(usual_time(:pillow, pace))}."/>
      }
    }
    <Remark
      tone={if visit.has_papers_for(@desk) { :good } else { :wary }}
      words={stamp_advice(visit, @desk)}
    />
  </section>
}

view Remark(tone: Tone, words: Str) {
  <p class="remark tone-{tone.name}">
    match tone {
      :good => <Icon name={icons.circle_check}/>
      :wary => <Icon name={icons.triangle_alert}/>
      :bad => <Icon name={icons.circle_x}/>
      :plain => <Icon name={icons.hourglass}/>
    }
    {words}
  </p>
}

const width = 340
const hours_shown = 3

fn across(ticks: Int) -> Int { ticks * width / (hours_shown * hour) }

// The hours ahead, from left to right. A turn works out if one of the player's passes falls in it.
view Timeline(visit: Visit, desk: Desk, outlook: Forecast) {
  live ahead = those_ahead(visit, desk)

  <svg class="timeline" viewBox="0 0 {width} 76" aria-hidden="true">
    start = outlook.start
    <rect class="track" y="16" width={width} height="34" rx="6"/>
    <rect
      class="doubt"
      x={across(start.earliest - visit.now)}
      y="16"
      width={across(start.latest - start.earliest + outlook.turn_length)}
      height="34"
    />
    <rect
      class="turn"
      x={across(start.usual - visit.now)}
      y="16"
      width={across(outlook.turn_length)}
      height="34"
    />
    <text
      class="caption"
      x={across(start.usual - visit.now + outlook.turn_length / 2).clamp(30, width - 30)}
      y="11"
    >
      "your turn"
    </text>
    for i, one in @ahead key i {
      middle = @ahead[..i].sum(earlier => earlier.usual) + one.usual / 2
      <g transform="translate({across(middle)} 42) scale(0.55 0.68)">
        <Belongings load={one.load}/>
      </g>
    }
    <rect
      class="closed"
      x={across(visit.office.closes_at - visit.now)}
      y="16"
      width={width}
      height="34"
    />
    for laps in 0..hours_shown {
      at = arrival(desk, visit.now) + laps * lap
      if at < visit.office.closes_at { <Pass at={at} now={visit.now}/> }
    }
  </svg>
}

view Pass(at: Int, now: Int) {
  <g class="pass" transform="translate({max(0, across(at - now))} 0)">
    <rect y="14" width={across(counter_time)} height="58" rx="3"/>
    <text x="11" y="69">
      if at <= now { "here now" } else { "here at {time_of_day(at)}" }
    </text>
  </g>
}

view CloseUp(ahead: [Ahead]) {
  <svg class="close-up" viewBox="0 8 {width} 58" role="img" aria-label={wording.loads_label(ahead)}>
    <rect class="track" y="8" width={width} height="58" rx="6"/>
    for i, one in ahead key i {
      <g transform="translate({26 + 47 * i} 56) scale(1.15)"><Belongings load={one.load}/></g>
    }
    <g transform="translate({30 + 47 * ahead.size} 56)"><Sneaker/></g>
  </svg>
}
