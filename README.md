# air

A library for C that moves heat, moisture and tracers between vertical layerings.
