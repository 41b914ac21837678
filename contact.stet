// Calculates when each tracked object would touch a shuttle along its candidate paths.

pub module

import ./core/geometry
import ./core/tracks

pub type Vector = geometry.Vector
pub type Track = tracks.Track
pub type Fault = tracks.Fault
pub type InvalidTrack = tracks.InvalidTrack
