// Recovers Ukrainian text that was typed under the wrong keyboard layout.

import ./core/edits
