import icons { Icon }
import ./rules/recipe { Kind }

pub view KindIcon(kind: Kind) {
  <Icon name={if kind == :mixer { icons.fan } else { icons.cylinder }}/>
}
