// All that's kept between visits.
import json { Json }
import random
import ./cards { Deal }
import ./seas { Sea }
import ./station { Station }

pub data Save { sea: Sea = :harbor, stations: List<Station> } where stations.size == Sea.all.size

pub Save is Json

pub fn Save.new(seed: u64) -> Save {
  var rng = random.new(seed)
  Save { stations: Sea.all.map(sea => Station(sea, Deal.shuffled(edit rng))) }
}

pub fn Save.station(self, sea: Sea) -> edit Station { @stations[Int(sea)] }
