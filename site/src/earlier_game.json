{"sea":"breakers","stations":[{"sea":"harbor","book":{"lines":[{"description":"mostly_high","pattern":["dot","dot","dash"]},{"description":"mostly_low","pattern":["dot","dot","dot"]},{"description":"long_spades","pattern":["dot","dot"]},{"description":"long_hearts","pattern":["dot","dash"]},{"description":"long_clubs","pattern":["dash","dot"]},{"description":"long_diamonds","pattern":["dash","dash"]},{"description":"anything","pattern":["dash","dot","dot"]}]},"log":[{"deal":{"yours":[{"suit":"spades","rank":"queen"},{"suit":"hearts","rank":"ace"},{"suit":"hearts","rank":"king"},{"suit":"hearts","rank":"nine"},{"suit":"hearts","rank":"eight"},{"suit":"clubs","rank":"seven"},{"suit":"diamonds","rank":"ten"}],"partners":[{"suit":"spades","rank":"ace"},{"suit":"spades","rank":"eight"},{"suit":"hearts","rank":"queen"},{"suit":"hearts","rank":"ten"},{"suit":"clubs","rank":"king"},{"suit":"diamonds","rank":"jack"},{"suit":"diamonds","rank":"nine"}]},"meant":"long_hearts","sent":["dot","dash"],"received":["dot","dash"],"is_doubled":false,"decision":{"wager":{"bet":{"group":"hearts","at_least":5,"prize":20}},"readings":[{"description":"long_hearts","percent":73},{"description":"long_spades","percent":14},{"description":"long_diamonds","percent":10}]},"clear_wager":{"bet":{"group":"hearts","at_least":5,"prize":20}}}]},{"sea":"breakers","book":{"lines":[{"description":"mostly_high","pattern":["dot","dot","dash"]},{"description":"mostly_low","pattern":["dot","dot","dot"]},{"description":"long_spades","pattern":["dot","dot"]},{"description":"long_hearts","pattern":["dash"]},{"description":"long_clubs","pattern":["dash","dot"]},{"description":"long_diamonds","pattern":["dash","dash"]},{"description":"anything","pattern":["dash","dot","dot"]}]},"log":[{"deal":{"yours":[{"suit":"spades","rank":"queen"},{"suit":"hearts","rank":"ace"},{"suit":"hearts","rank":"king"},{"suit":"hearts","rank":"nine"},{"suit":"hearts","rank":"eight"},{"suit":"clubs","rank":"seven"},{"suit":"diamonds","rank":"ten"}],"partners":[{"suit":"spades","rank":"ace"},{"suit":"spades","rank":"eight"},{"suit":"hearts","rank":"queen"},{"suit":"hearts","rank":"ten"},{"suit":"clubs","rank":"king"},{"suit":"diamonds","rank":"jack"},{"suit":"diamonds","rank":"nine"}]},"meant":"long_hearts","sent":["dot","dash"],"received":["dot","dash"],"is_doubled":true,"decision":{"wager":"pass","readings":[{"description":"long_hearts","percent":32},{"description":"long_diamonds","percent":26},{"description":"long_clubs","percent":23}]},"clear_wager":"pass"}],"unplayed":{"yours":[{"suit":"spades","rank":"ace"},{"suit":"hearts","rank":"jack"},{"suit":"hearts","rank":"ten"},{"suit":"hearts","rank":"nine"},{"suit":"clubs","rank":"king"},{"suit":"clubs","rank":"seven"},{"suit":"diamonds","rank":"seven"}],"partners":[{"suit":"spades","rank":"king"},{"suit":"spades","rank":"nine"},{"suit":"hearts","rank":"ace"},{"suit":"hearts","rank":"king"},{"suit":"hearts","rank":"queen"},{"suit":"hearts","rank":"eight"},{"suit":"clubs","rank":"nine"}]}},{"sea":"fog","book":{"lines":[{"description":"mostly_high","pattern":["dot","dot","dash"]},{"description":"mostly_low","pattern":["dot","dot","dot"]},{"description":"long_spades","pattern":["dot","dot"]},{"description":"long_hearts","pattern":["dot","dash"]},{"description":"long_clubs","pattern":["dash","dot"]},{"description":"long_diamonds","pattern":["dash","dash"]},{"description":"anything","pattern":["dash","dot","dot"]}]},"log":[],"unplayed":{"yours":[{"suit":"spades","rank":"eight"},{"suit":"hearts","rank":"jack"},{"suit":"clubs","rank":"jack"},{"suit":"clubs","rank":"nine"},{"suit":"clubs","rank":"seven"},{"suit":"diamonds","rank":"ace"},{"suit":"diamonds","rank":"king"}],"partners":[{"suit":"spades","rank":"ace"},{"suit":"spades","rank":"queen"},{"suit":"spades","rank":"seven"},{"suit":"hearts","rank":"queen"},{"suit":"clubs","rank":"ten"},{"suit":"diamonds","rank":"eight"},{"suit":"diamonds","rank":"seven"}]}},{"sea":"rollers","book":{"lines":[{"description":"mostly_high","pattern":["dot","dot","dash"]},{"description":"mostly_low","pattern":["dot","dot","dot"]},{"description":"long_spades","pattern":["dot","dot"]},{"description":"long_hearts","pattern":["dot","dash"]},{"description":"long_clubs","pattern":["dash","dot"]},{"description":"long_diamonds","pattern":["dash","dash"]},{"description":"anything","pattern":["dash","dot","dot"]}]},"log":[],"unplayed":{"yours":[{"suit":"spades","rank":"ace"},{"suit":"hearts","rank":"jack"},{"suit":"hearts","rank":"nine"},{"suit":"hearts","rank":"seven"},{"suit":"clubs","rank":"ace"},{"suit":"clubs","rank":"jack"},{"suit":"diamonds","rank":"eight"}],"partners":[{"suit":"spades","rank":"seven"},{"suit":"hearts","rank":"ace"},{"suit":"hearts","rank":"king"},{"suit":"hearts","rank":"queen"},{"suit":"clubs","rank":"nine"},{"suit":"clubs","rank":"eight"},{"suit":"diamonds","rank":"queen"}]}},{"sea":"gale","book":{"lines":[{"description":"mostly_high","pattern":["dot","dot","dash"]},{"description":"mostly_low","pattern":["dot","dot","dot"]},{"description":"long_spades","pattern":["dot","dot"]},{"description":"long_hearts","pattern":["dot","dash"]},{"description":"long_clubs","pattern":["dash","dot"]},{"description":"long_diamonds","pattern":["dash","dash"]},{"description":"anything","pattern":["dash","dot","dot"]}]},"log":[{"deal":{"yours":[{"suit":"spades","rank":"queen"},{"suit":"hearts","rank":"ace"},{"suit":"hearts","rank":"king"},{"suit":"hearts","rank":"nine"},{"suit":"hearts","rank":"eight"},{"suit":"clubs","rank":"seven"},{"suit":"diamonds","rank":"ten"}],"partners":[{"suit":"spades","rank":"ace"},{"suit":"spades","rank":"eight"},{"suit":"hearts","rank":"queen"},{"suit":"hearts","rank":"ten"},{"suit":"clubs","rank":"king"},{"suit":"diamonds","rank":"jack"},{"suit":"diamonds","rank":"nine"}]},"meant":"long_hearts","sent":["dot","dash"],"received":["dash","dash"],"is_doubled":false,"decision":{"wager":"pass","readings":[{"description":"long_diamonds","percent":41},{"description":"long_clubs","percent":28},{"description":"long_hearts","percent":21}]},"clear_wager":{"bet":{"group":"hearts","at_least":5,"prize":20}}}]}]}
