differently documentation engineering gingerbread individually rebuilding simultaneously
straightforwardly substantially tiredness unhappiness
