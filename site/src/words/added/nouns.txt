app beginning blogger collective compensation disagreement ending interpretation probability
