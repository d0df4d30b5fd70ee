arise awake bear beat become befall begin behold bend bet bid bind bite bleed blow break breed bring
build burst buy cast catch choose cling come cost creep cut deal dig draw drink drive dwell eat fall
feed feel fight find flee fling fly forbid foresee forget forgive forsake freeze get give grind grow
hang hear hew hide hit hold hurt keep kneel know lay lead leave lend let light lose make mean meet
mislay mislead mistake offset outgrow outrun oversee pay put quit read rebuild rend repay rerun
reset retell rethink rewind rewrite rid ride ring rise run say see seek sell send set shake shed
shoe shoot shrink shut sing sink sit slay sleep slide sling slink slit smite speak speed spend spin
spit split spread spring stand steal stick sting stink strew stride strike string swear sweep swim
swing take teach tear tell think throw thrust tread unbend unwind uphold upset wake wear weave weep
win wind wring write
