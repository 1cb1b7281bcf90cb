{"last_opened":"whole_sefer","games":[{"chapter":"first_pot","place":{"land":{"squares":["tree","grass","grass","grass","grass","grass","grass","grass","grass","grass","grass","grass","grass","tree","grass","fence","fence","fence","fence","fence","fence","grass","grass","tree","grass","home","grass","grass","grass","fence","home","yard","yard","home","fence","grass","grass","grass","grass","grass","grass","home","grass","fence","yard","yard","yard","yard","fence","grass","grass","grass","lane","grass","grass","grass","grass","fence","home","yard","yard","tree","fence","grass","plot","grass","lane","grass","grass","tree","grass","fence","fence","gate","fence","fence","fence","grass","grass","grass","lane","grass","grass","grass","lane","lane","lane","lane","lane","lane","lane","lane","lane","lane","lane","lane","lane","lane","grass","grass","grass","home","grass","tree","grass","grass","grass","home","grass","grass","grass","grass","tree","grass","grass","grass","grass","grass","grass","grass","grass","grass","grass","home","grass","tree"]},"circles":[{"members":[{"household":{"name":"Almaz","about":"Bakes injera early, and sleeps early","free":["afternoon"]},"spot":30,"hosted_on":1},{"household":{"name":"Mulu","about":"Weaves cotton in Shiro Meda","free":["afternoon","evening"]},"spot":33,"hosted_on":0},{"household":{"name":"Yonas","about":"Plays the masinko until late","free":["noon","afternoon"]},"spot":58,"hosted_on":0},{"household":{"name":"Genet","about":"Sells greens early and late","free":["noon","afternoon"]},"spot":101,"hosted_on":0}]},{"members":[{"household":{"name":"Tigist","about":"Comes home from the night ward at dawn","free":["morning"]},"spot":25,"hosted_on":1},{"household":{"name":"Selam","about":"Works the late shift at the airport","free":["morning","noon"]},"spot":41,"hosted_on":0}]},{"members":[{"household":{"name":"Kebede","about":"Lays cobblestones until dusk","free":["evening"]},"spot":107,"hosted_on":1},{"household":{"name":"Chaltu","about":"Sells spices in Merkato all day","free":["evening"]},"spot":123,"hosted_on":0}]}],"day":1}},{"chapter":"whole_sefer","place":{"land":{"squares":["home","yard","yard","fence","home","grass","tree","grass","stream","grass","tree","grass","grass","home","yard","yard","yard","gate","grass","home","grass","grass","stream","home","yard","grass","grass","grass","fence","fence","fence","fence","grass","grass","yard","grass","stream","grass","fence","fence","fence","fence","home","grass","grass","lane","lane","lane","lane","lane","bridge","lane","fence","home","yard","plot","grass","grass","grass","lane","grass","grass","grass","grass","stream","grass","fence","yard","yard","fence","home","yard","grass","lane","grass","grass","plot","grass","stream","grass","fence","fence","fence","fence","grass","grass","grass","lane","grass","grass","grass","grass","stream","grass","grass","grass","home","grass","grass","tree","grass","lane","lane","lane","lane","lane","bridge","lane","lane","grass","grass","grass","home","grass","grass","home","grass","home","grass","grass","stream","grass","grass","home","grass","tree"]},"circles":[{"members":[{"household":{"name":"Selam","about":"Works the late shift at the airport","free":["morning","noon"]},"spot":4,"hosted_on":2},{"household":{"name":"Tigist","about":"Comes home from the night ward at dawn","free":["morning"]},"spot":0,"hosted_on":1}]},{"members":[{"household":{"name":"Hirut","about":"Teaches, and comes home at midday","free":["noon"]},"spot":19,"hosted_on":2}]},{"members":[{"household":{"name":"Lensa","about":"Braids hair, with a break for lunch","free":["noon","evening"]},"spot":42,"hosted_on":2},{"household":{"name":"Kebede","about":"Lays cobblestones until dusk","free":["evening"]},"spot":70,"hosted_on":1}]},{"members":[{"household":{"name":"Mulu","about":"Weaves cotton in Shiro Meda","free":["afternoon","evening"]},"spot":115,"hosted_on":2},{"household":{"name":"Almaz","about":"Bakes injera early, and sleeps early","free":["afternoon"]},"spot":112,"hosted_on":1}]},{"members":[{"household":{"name":"Dawit","about":"Drives a taxi from noon to midnight","free":["morning"]},"spot":117,"hosted_on":2}]},{"members":[{"household":{"name":"Hana","about":"Keeps office hours in Piassa","free":["morning","evening"]},"spot":23,"hosted_on":2},{"household":{"name":"Samuel","about":"Drives the light rail","free":["evening"]},"spot":13,"hosted_on":1}]},{"members":[{"household":{"name":"Jemal","about":"Leaves his kiosk for one hour a day","free":["noon"]},"spot":53,"hosted_on":2}]},{"members":[{"household":{"name":"Genet","about":"Sells greens early and late","free":["noon","afternoon"]},"spot":123,"hosted_on":2},{"household":{"name":"Tolosa","about":"Trains on Entoto twice a day","free":["afternoon"]},"spot":96,"hosted_on":1}]}],"day":2}}],"won":["first_pot"]}
