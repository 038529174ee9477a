// Reads timelines that are drawn as lanes of text under a ruler, and draws results the same way.

pub module

part src/times
