// The first screen.
import messages { translate }
import ./layout { Shell }

view HomeScreen() at "/" in Shell { <h1>{translate("One Correction Each Morning")}</h1> }
