// The board that names a rule. Each rule has its own color and emblem, to be known at a glance.
import icons { Icon }
import ../rules/signs { Rule }

pub view Placard(rule: Rule) {
  <strong class="placard placard-{rule.name}">
    match rule {
      :ink => <Icon name={icons.droplet}/>
      :position => <Icon name={icons.pin}/>
      :arrow => <Icon name={icons.move_horizontal}/>
    }
    {rule.label}
  </strong>
}
