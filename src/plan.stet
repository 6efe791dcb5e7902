// All that the engineer enters.
import ./quality { Step }

// Rung 0 of the ladder is full quality, and rung n is what's left after the first n steps.
pub data Plan { steps: List<Step> }
