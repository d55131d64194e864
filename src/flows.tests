// A slow model of sharing intervals among sites. It builds a schedule, an interval at a time, and
// shares no code with the planner.

// `intervals` is how many of them, counting the current one, end by the order's deadline.
pub data Job { site: Size, bytes: Int, intervals: Size }

// The most that can arrive in time, if the link carries `link[t]` in interval t, and a site can
// take `sites[site][t]` of that.
pub fn most_in_time(jobs: [Job], sites: [List<Int>], link: [Int]) -> Int {
  // Bytes flow from a source to a job, to its site's share of an interval, to that interval, and
  // out.
  (source, sink, first_job) = (0, 1, 2)
  first_interval = first_job + jobs.size
  first_share = first_interval + link.size
  var network = Network { edges: [], at: List.filled(first_share + sites.size * link.size, []) }
  for t, bytes in link {
    network.join(first_interval + t, sink, bytes)
    for site, shares in sites {
      network.join(first_share + site * link.size + t, first_interval + t, shares[t])
    }
  }

  for i, job in jobs {
    network.join(source, first_job + i, job.bytes)
    for t in 0..job.intervals {
      network.join(first_job + i, first_share + job.site * link.size + t, job.bytes)
    }
  }

  var total = 0
  loop {
    var seen = List.filled(network.at.size, false)
    more = network.push(source, sink, 1 << 60, edit seen)
    if more == 0 { return total }
    total += more
  }
}

data Edge { to: Int, room: Int }

// Each edge is next to its reverse. `at` lists the edges that leave each node.
data Network { edges: List<Edge>, at: List<List<Int>> }

fn Network.join(edit self, from: Int, to: Int, room: Int) {
  @at[from].push(@edges.size)
  @edges.push(Edge { to, room })
  @at[to].push(@edges.size)
  @edges.push(Edge { to: from, room: 0 })
}

// Sends up to `most` bytes along one path, and returns how many.
fn Network.push(edit self, from: Int, sink: Int, most: Int, edit seen: List<Bool>) -> Int {
  if from == sink { return most }
  seen[from] = true
  for i in 0..@at[from].size {
    edge = @at[from][i]
    Edge { to, room } = @edges[edge]
    if room == 0 or seen[to] { continue }
    sent = @push(to, sink, min(most, room), edit seen)
    if sent > 0 {
      @edges[edge].room -= sent
      @edges[edge ^ 1].room += sent
      return sent
    }
  }

  0
}
