// The colors of each hour.
import ../rules/hours { Hour }

// `sky` and `depths` run from the top down, and `hills` from the farthest to the nearest.
pub data Light { sky: List<Text>, sun: Text, cloud: Text, hills: List<Text>, depths: List<Text> }

pub fn Light.at(hour: Hour) -> Light {
  match hour {
    :dawn => Light {
      sky: ["#4c6399", "#a890b4", "#f3b4a0", "#ffe2ac"],
      sun: "#fff2cf",
      cloud: "#ffd9c9",
      hills: ["#b096b4", "#7c76a0", "#424f70"],
      depths: ["#5fa9ae", "#2a6f85", "#132f4a"],
    }
    :morning => Light {
      sky: ["#4a8fd0", "#86bde4", "#c6e3ee", "#f6f1d9"],
      sun: "#fffbe4",
      cloud: "#ffffff",
      hills: ["#9dbbd2", "#6e9ca8", "#386a62"],
      depths: ["#5fbcb8", "#268090", "#10384f"],
    }
    :noon => Light {
      sky: ["#2c79cc", "#5aa6e4", "#9bcff0", "#d9f0f6"],
      sun: "#ffffff",
      cloud: "#ffffff",
      hills: ["#8cb2d4", "#5f9a94", "#2f6b4f"],
      depths: ["#58c8c0", "#1f8c9a", "#0e4058"],
    }
    :afternoon => Light {
      sky: ["#4f6a88", "#8299ad", "#bcc4c2", "#efdfb4"],
      sun: "#fff0c4",
      cloud: "#e3e6e6",
      hills: ["#94a2b0", "#6a8484", "#39574c"],
      depths: ["#62a79c", "#2f717a", "#142f40"],
    }
    :dusk => Light {
      sky: ["#37356e", "#8d5488", "#e57f6c", "#ffc670"],
      sun: "#ffe6a8",
      cloud: "#ffae8c",
      hills: ["#ad6c86", "#6f4c79", "#35304f"],
      depths: ["#5c949f", "#2f5c7c", "#151f3e"],
    }
  }
}
