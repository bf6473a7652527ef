part of figures

proof fn unserved_feeders_have_none(study: Study) {
  claim every each in study.interruptions {
    each.feeder < study.network.feeders.size and study.network.feeders[each.feeder].customers > 0
  }
}
