# Say Where It Is

A UDP server that describes a coordinate by landmarks, for reading over the radio, and turns such a
description back into a search area.
