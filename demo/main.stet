// Packs the delivery chances of a few mail domains, and prints what comes back.

import fewbits { Codec, Rows }

const outcomes: List<Text> = ["delivered", "delayed", "full", "no user", "spam", "policy"]

data Domain { name: Text, chances: List<F64> }

const domains: List<Domain> = [
  Domain { name: "steady.example", chances: [0.985, 0.01, 0.002, 0.002, 0.001, 1e-9] },
  Domain { name: "greylist.example", chances: [0.55, 0.38, 0.0, 0.07, 0.0, 0.0] },
  Domain { name: "strict.example", chances: [0.7, 0.05, 0.01, 0.04, 0.15, 0.05] },
  Domain { name: "campus.example", chances: [0.9, 0.03, 0.045, 0.02, 0.005, 0.0001] },
  Domain { name: "closed.example", chances: [0.0, 0.0, 0.0, 1.0, 0.0, 0.0] },
]

fn main() {
  codec = Codec.new(outcomes.size, totals: [16, 64, 256, 1024], max_loss: 0.005)
  var rows = Rows.new(codec)
  for domain in domains { rows.push(domain.chances) }

  // A real program would keep these bytes in a file.
  bytes = rows.to_bytes()
  loaded = Rows.from_bytes(codec, bytes)

  Console.print(line("domain", outcomes + ["total", "index"]))
  loaded.each((row, unpacked) => {
    shares = unpacked.shares.map(share => "{share}")
    index = codec.pack_shares(unpacked.shares)
    Console.print(line(domains[row].name, shares + ["{unpacked.total}", "{index}"]))
  })

  float_bits = 64 * outcomes.size * domains.size
  Console.print("\nThese tables take {loaded.bit_size()} bits. As floats they took {float_bits}.")
}

fn line(name: Str, cells: [Text]) -> Text {
  name.pad_end(16) + cells.map(cell => cell.pad_start(10)).join(" ")
}
