# rings

An invented processor with segments, four privilege rings and call gates, as a Stet package.
