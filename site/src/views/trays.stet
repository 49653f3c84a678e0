// The two trays. Their labels say what each one takes under the rule on display.
import icons { Icon }
import ../office
import ../rules/remarks
import ../rules/session { Session }
import ../rules/signs { Rule, Side }

pub view Trays(sitting: Session) {
  <div class="desktop">
    <div class="trays">
      for side in Side.all {
        <Tray
          side={side}
          rule={sitting.trial().rule}
          sheets={sitting.filings.count(filing => filing.final_tray() == side)}
        />
      }
    </div>
  </div>
}

// A press counts as the finger lands, though a button would wait for Space to come up. A click with
// no press before it comes from Enter or a screen reader.
view Tray(side: Side, rule: Rule, sheets: Int) {
  label = remarks.tray_label(rule, side)

  <button
    class="plain tray tray-{side.name}"
    aria-label="File {side.name}: {label}"
    on.pointerdown={if event.button == 0 { office.file(side, event.time_stamp) }}
    on.keydown={
      if event.key != " " { return }
      event.prevent_default()
      if not event.repeat { office.file(side, event.time_stamp) }
    }
    on.click={if event.click_count == 0 { office.file(side, event.time_stamp) }}
  >
    <span class="sheets" style.height="{min(sheets, 40)}px"></span>
    <span class="label"><Emblem side={side} rule={rule}/>{label}</span>
    <span class="keys">
      match side {
        :left => { <kbd>"←"</kbd> " or " <kbd>"F"</kbd> }
        :right => { <kbd>"→"</kbd> " or " <kbd>"J"</kbd> }
      }
    </span>
  </button>
}

view Emblem(side: Side, rule: Rule) {
  match (rule, side) {
    (:ink, :left) => <span class="blot ink-red"></span>
    (:ink, :right) => <span class="blot ink-blue"></span>
    (:position, :left) => <Icon name={icons.panel_left}/>
    (:position, :right) => <Icon name={icons.panel_right}/>
    (:arrow, :left) => <Icon name={icons.arrow_big_left}/>
    (:arrow, :right) => <Icon name={icons.arrow_big_right}/>
  }
}
