<svg xmlns="http://www.w3.org/2000/svg" width="960" height="1212" viewBox="0 0 960 1212" font-family="Helvetica, Arial, sans-serif">
<title>Population by age and sex</title>
<defs>
<pattern id="left-counted" width="7" height="7" patternUnits="userSpaceOnUse" patternTransform="rotate(-45)"><rect width="7" height="7" fill="#1f6f8b"/><rect width="0" height="7" fill="#dcedf3"/></pattern>
<pattern id="left-partly_estimated" width="7" height="7" patternUnits="userSpaceOnUse" patternTransform="rotate(-45)"><rect width="7" height="7" fill="#1f6f8b"/><rect width="1.2" height="7" fill="#dcedf3"/></pattern>
<pattern id="left-mostly_estimated" width="7" height="7" patternUnits="userSpaceOnUse" patternTransform="rotate(-45)"><rect width="7" height="7" fill="#1f6f8b"/><rect width="6" height="7" fill="#dcedf3"/></pattern>
<pattern id="right-counted" width="7" height="7" patternUnits="userSpaceOnUse" patternTransform="rotate(45)"><rect width="7" height="7" fill="#c8602b"/><rect width="0" height="7" fill="#fbe8db"/></pattern>
<pattern id="right-partly_estimated" width="7" height="7" patternUnits="userSpaceOnUse" patternTransform="rotate(45)"><rect width="7" height="7" fill="#c8602b"/><rect width="1.2" height="7" fill="#fbe8db"/></pattern>
<pattern id="right-mostly_estimated" width="7" height="7" patternUnits="userSpaceOnUse" patternTransform="rotate(45)"><rect width="7" height="7" fill="#c8602b"/><rect width="6" height="7" fill="#fbe8db"/></pattern>
</defs>
<rect width="960" height="1212" fill="#fff"/>
<text x="40" y="52" font-size="26" font-weight="bold" text-anchor="start" fill="#22303c">Population by age and sex</text>
<text x="40" y="76" font-size="15" font-weight="normal" text-anchor="start" fill="#5b6975">790 people from 1 intake site</text>
<text x="480" y="116" font-size="13" font-weight="normal" text-anchor="middle" fill="#5b6975">Age</text>
<text x="448" y="116" font-size="16" font-weight="bold" text-anchor="end" fill="#1f6f8b">Male 290</text>
<text x="512" y="116" font-size="16" font-weight="bold" text-anchor="start" fill="#c8602b">Female 500</text>
<line x1="448" y1="130" x2="448" y2="765" stroke="#dfe4e8"/>
<text x="448" y="779" font-size="12" font-weight="normal" text-anchor="middle" fill="#5b6975">0</text>
<line x1="384" y1="130" x2="384" y2="765" stroke="#dfe4e8"/>
<text x="384" y="779" font-size="12" font-weight="normal" text-anchor="middle" fill="#5b6975">2</text>
<line x1="320" y1="130" x2="320" y2="765" stroke="#dfe4e8"/>
<text x="320" y="779" font-size="12" font-weight="normal" text-anchor="middle" fill="#5b6975">4</text>
<line x1="256" y1="130" x2="256" y2="765" stroke="#dfe4e8"/>
<text x="256" y="779" font-size="12" font-weight="normal" text-anchor="middle" fill="#5b6975">6</text>
<line x1="192" y1="130" x2="192" y2="765" stroke="#dfe4e8"/>
<text x="192" y="779" font-size="12" font-weight="normal" text-anchor="middle" fill="#5b6975">8</text>
<line x1="128" y1="130" x2="128" y2="765" stroke="#dfe4e8"/>
<text x="128" y="779" font-size="12" font-weight="normal" text-anchor="middle" fill="#5b6975">10</text>
<line x1="512" y1="130" x2="512" y2="765" stroke="#dfe4e8"/>
<text x="512" y="779" font-size="12" font-weight="normal" text-anchor="middle" fill="#5b6975">0</text>
<line x1="576" y1="130" x2="576" y2="765" stroke="#dfe4e8"/>
<text x="576" y="779" font-size="12" font-weight="normal" text-anchor="middle" fill="#5b6975">2</text>
<line x1="640" y1="130" x2="640" y2="765" stroke="#dfe4e8"/>
<text x="640" y="779" font-size="12" font-weight="normal" text-anchor="middle" fill="#5b6975">4</text>
<line x1="704" y1="130" x2="704" y2="765" stroke="#dfe4e8"/>
<text x="704" y="779" font-size="12" font-weight="normal" text-anchor="middle" fill="#5b6975">6</text>
<line x1="768" y1="130" x2="768" y2="765" stroke="#dfe4e8"/>
<text x="768" y="779" font-size="12" font-weight="normal" text-anchor="middle" fill="#5b6975">8</text>
<line x1="832" y1="130" x2="832" y2="765" stroke="#dfe4e8"/>
<text x="832" y="779" font-size="12" font-weight="normal" text-anchor="middle" fill="#5b6975">10</text>
<text x="480" y="414" font-size="13" font-weight="normal" text-anchor="middle" fill="#22303c">10+</text>
<rect x="352" y="130" width="96" height="560" fill="url(#left-counted)" stroke="#0f4356" stroke-width="0.75"/>
<text x="345" y="414" font-size="13" font-weight="normal" text-anchor="end" fill="#22303c">240</text>
<rect x="512" y="130" width="160" height="560" fill="url(#right-counted)" stroke="#843911" stroke-width="0.75"/>
<text x="679" y="414" font-size="13" font-weight="normal" text-anchor="start" fill="#22303c">400</text>
<text x="480" y="729" font-size="13" font-weight="normal" text-anchor="middle" fill="#22303c">0–9</text>
<rect x="288" y="690" width="160" height="70" fill="url(#left-counted)" stroke="#0f4356" stroke-width="0.75"/>
<text x="281" y="729" font-size="13" font-weight="normal" text-anchor="end" fill="#22303c">50</text>
<rect x="512" y="690" width="320" height="70" fill="url(#right-counted)" stroke="#843911" stroke-width="0.75"/>
<text x="839" y="729" font-size="13" font-weight="normal" text-anchor="start" fill="#22303c">100</text>
<text x="480" y="800" font-size="13" font-weight="normal" text-anchor="middle" fill="#5b6975">People per year of age</text>
<rect x="212" y="823" width="20" height="18" fill="url(#left-counted)" stroke="#0f4356" stroke-width="0.75"/>
<rect x="232" y="823" width="20" height="18" fill="url(#right-counted)" stroke="#843911" stroke-width="0.75"/>
<text x="260" y="836" font-size="13" font-weight="normal" text-anchor="start" fill="#22303c">counted</text>
<rect x="402" y="823" width="20" height="18" fill="url(#left-partly_estimated)" stroke="#0f4356" stroke-width="0.75"/>
<rect x="422" y="823" width="20" height="18" fill="url(#right-partly_estimated)" stroke="#843911" stroke-width="0.75"/>
<text x="450" y="836" font-size="13" font-weight="normal" text-anchor="start" fill="#22303c">* partly estimated</text>
<rect x="592" y="823" width="20" height="18" fill="url(#left-mostly_estimated)" stroke="#0f4356" stroke-width="0.75"/>
<rect x="612" y="823" width="20" height="18" fill="url(#right-mostly_estimated)" stroke="#843911" stroke-width="0.75"/>
<text x="640" y="836" font-size="13" font-weight="normal" text-anchor="start" fill="#22303c">** mostly estimated</text>
<line x1="40" y1="860" x2="920" y2="860" stroke="#dfe4e8"/>
<text x="40" y="886" font-size="13" font-weight="bold" text-anchor="start" fill="#22303c">Need</text>
<text x="630" y="886" font-size="13" font-weight="bold" text-anchor="end" fill="#22303c">Amount</text>
<text x="660" y="886" font-size="13" font-weight="bold" text-anchor="start" fill="#22303c">Basis</text>
<clipPath id="need-names"><rect width="566" height="100%"/></clipPath>
<text x="40" y="906" font-size="13" text-anchor="start" fill="#22303c" clip-path="url(#need-names)">Cots &amp; mats</text>
<text x="630" y="906" font-size="13" font-weight="normal" text-anchor="end" fill="#22303c">38</text>
<text x="660" y="906" font-size="13" font-weight="normal" text-anchor="start" fill="#22303c">counted</text>
<text x="40" y="926" font-size="13" text-anchor="start" fill="#22303c" clip-path="url(#need-names)" textLength="351" lengthAdjust="spacingAndGlyphs">Water for drinking cooking and washing in liters a day</text>
<text x="630" y="926" font-size="13" font-weight="normal" text-anchor="end" fill="#22303c">11,850</text>
<text x="660" y="926" font-size="13" font-weight="normal" text-anchor="start" fill="#22303c">counted</text>
<line x1="40" y1="950" x2="920" y2="950" stroke="#dfe4e8"/>
<text x="40" y="976" font-size="13" font-weight="bold" text-anchor="start" fill="#22303c">Reading this chart</text>
<text x="40" y="996" font-size="13" font-weight="normal" text-anchor="start" fill="#5b6975">Each figure is a number of people, and so is its bar&#39;s area. The band 10+ is drawn up to age 90.</text>
<text x="40" y="1016" font-size="13" font-weight="normal" text-anchor="start" fill="#5b6975">Estimates come from dividing a site&#39;s broader bands, or from smoothing guessed ages.</text>
<text x="40" y="1036" font-size="13" font-weight="normal" text-anchor="start" fill="#5b6975">For privacy, a band is merged with its neighbors if either sex has fewer than 5.</text>
<line x1="40" y1="1060" x2="920" y2="1060" stroke="#dfe4e8"/>
<text x="40" y="1086" font-size="13" font-weight="bold" text-anchor="start" fill="#22303c">Ages guessed to round numbers</text>
<text x="400" y="1086" font-size="13" font-weight="bold" text-anchor="start" fill="#1f6f8b">Male</text>
<text x="660" y="1086" font-size="13" font-weight="bold" text-anchor="start" fill="#c8602b">Female</text>
<text x="40" y="1106" font-size="13" font-weight="normal" text-anchor="start" fill="#22303c">A</text>
<text x="400" y="1106" font-size="13" font-weight="normal" text-anchor="start" fill="#22303c">not measured</text>
<text x="660" y="1106" font-size="13" font-weight="normal" text-anchor="start" fill="#22303c">not measured</text>
<text x="40" y="1132" font-size="13" font-weight="normal" text-anchor="start" fill="#5b6975">This is Whipple&#39;s index: 100 if ages ending in 0 or 5 aren&#39;t favored, and 500 if no others are given.</text>
<text x="40" y="1152" font-size="13" font-weight="normal" text-anchor="start" fill="#5b6975">Measuring it takes 30 people aged 23 to 62, recorded in single years.</text>
<text x="40" y="1172" font-size="13" font-weight="normal" text-anchor="start" fill="#5b6975">It&#39;s withheld unless at least 5 of them gave a round age and at least 5 didn&#39;t.</text>
</svg>
