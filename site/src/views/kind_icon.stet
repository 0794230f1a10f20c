// The sign for each kind of decision, wherever the page names one.
import icons { Icon }
import ../rules/habits { Kind }

pub view KindIcon(kind: Kind) {
  match kind {
    :clothes => <Icon name={icons.shirt}/>
    :friends => <Icon name={icons.users}/>
    :routes => <Icon name={icons.signpost}/>
    :money => <Icon name={icons.piggy_bank}/>
    :time => <Icon name={icons.alarm_clock}/>
  }
}
