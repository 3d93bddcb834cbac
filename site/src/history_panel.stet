// What has happened to a satellite's booking, newest first.
import locale
import ../../share/units { growth_text, kilograms }
import ../../src/history { Happening, History }

pub view HistoryPanel(past: History) {
  <ul class="list history">
    for happening in past.latest {
      <li>
        <HappeningText happening={happening}/>
        <time class="muted">{locale.date_time(happening.at)}</time>
      </li>
    }
  </ul>
  if past.earlier > 0 {
    <p class="muted">"And {past.earlier.with_noun("earlier entry", "earlier entries")}."</p>
  }
}

pub view HappeningText(happening: Happening) {
  <div>
    <p class="sentence"><b>{happening.who}</b>" {predicate(happening)}."</p>
    if not happening.note.is_blank() { <p class="quoted muted">{happening.note}</p> }
  </div>
}

fn predicate(happening: Happening) -> Text {
  match happening.event {
    :asked(grams) => "asked for {kilograms(grams)}"
    :withdrew(grams) => "withdrew the request for {kilograms(grams)}"
    :granted(grams, asked) if grams < asked =>
      "granted {kilograms(grams)} of the {kilograms(asked)} asked for"
    :granted(grams, _) => "granted {kilograms(grams)}"
    :declined(grams) => "declined the request for {kilograms(grams)}"
    :gave_back(grams) => "gave back {kilograms(grams)}"
    :canceled(grams) => "canceled the booking of {kilograms(grams)}"
    :set_growth(growth) => "set growth to {growth_text(growth)}"
    :moved(from, to, growth) => "moved it from {from} to {to}, which adds {growth_text(growth)}"
  }
}
