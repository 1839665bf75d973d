// One mix-up in a ranking.
import ./rules/mix_ups { MixUp }
import ./signs { Bar, Emblem, Marks }

// `percent` is the length of its bar, and `children` is a remark about it.
pub view MixUpRow(mix_up: MixUp, cost: Str, percent: Int, children: view()) {
  <li class="mix-up">
    <span class="emblems" aria-hidden="true">
      <Emblem description={mix_up.meant}/>
      "→"
      if mix_up.read_as is some(other) and other != mix_up.meant {
        <Emblem description={other}/>
      } else {
        <span class="doubt">"?"</span>
      }
    </span>
    <div>
      <p class="story">{story(mix_up)}</p>
      <p class="note"><Marks pattern={mix_up.sent}/>" " <span class="remark">children()</span></p>
    </div>
    <b class="cost">{cost}</b>
    <div class="share"><Bar percent={percent}/></div>
  </li>
}

fn story(mix_up: MixUp) -> Text {
  meant = mix_up.meant.title()
  other = mix_up.read_as else return "“{meant}” made no sense"
  if other == mix_up.meant {
    "“{meant}” was put in doubt"
  } else {
    "“{meant}” read as “{other.title()}”"
  }
}
